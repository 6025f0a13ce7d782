<style>
  /* Four cards fit on a sheet of A4 or of Letter. */
  @page { margin: 10mm; }
  * { box-sizing: border-box; print-color-adjust: exact; -webkit-print-color-adjust: exact; }
  body { max-width: 188mm; margin: 0 auto; font: 11pt/1.3 system-ui, sans-serif; color: #111; }
  table { border-collapse: collapse; }

  .sheet { display: flex; flex-wrap: wrap; align-items: flex-start; break-after: page; }
  .sheet:last-child { break-after: auto; }
  .card { width: 93mm; padding: 5mm 4mm; border: 0.2mm dashed #aaa; break-inside: avoid; }
  .card h2 { margin: 0 0 2mm; font-size: 13pt; text-align: center; overflow-wrap: anywhere; }
  .card p { margin: 2mm 0 0; font-weight: bold; text-align: center; }
  .card table { width: calc(var(--side) * var(--columns)); margin: auto; table-layout: fixed; }
  .card th { height: 11mm; border: 0.4mm solid #111; background: #ffe08a; font-size: 20pt; }
  .card td { height: var(--side); padding: 0; border: 0.4mm solid #111; text-align: center; }

  .number, .word, .picture, .name { display: block; line-height: 1.1; }
  .number { font-size: calc(var(--side) * min(0.5, var(--fit))); font-weight: bold; }
  .word { font-size: calc(var(--side) * min(0.22, var(--fit))); font-weight: 600; }
  .picture { font-size: calc(var(--side) * 0.55); }
  img { display: block; width: calc(var(--side) * 0.8); height: calc(var(--side) * 0.65); margin: 0 auto; object-fit: contain; }
  .name { font-size: calc(var(--side) * min(0.14, var(--fit))); }
  .free { background: #ffe08a; font-size: calc(var(--side) * 0.25); font-weight: bold; }

  .timetable { width: 100%; }
  .timetable th, .timetable td { padding: 1.5mm; border-bottom: 0.2mm solid #999; text-align: left; }
  .round { break-inside: avoid; }
  .round h3 { margin: 5mm 0 2mm; }
  .shape { display: inline-table; margin: 0 3mm 3mm 0; }
  .shape td { width: 4.5mm; height: 4.5mm; padding: 0; border: 0.2mm solid #777; font-size: 9pt; line-height: 1; text-align: center; }
  .shape .needed { background: #ffe08a; }

  .slips { --side: 26mm; break-before: page; }
  .slip { display: inline-flex; flex-direction: column; justify-content: center; width: var(--side); height: var(--side); border: 0.2mm dashed #777; text-align: center; vertical-align: top; }
</style>
