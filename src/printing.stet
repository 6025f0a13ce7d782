// The pages to print: the players' cards, and the caller's sheet.
import markup
import ./book { Book, Round }
import ./card_ids { CardId }
import ./cards { Card, Grid }
import ./labels { Label }
import ./lettering
import ./party { Party }
import ./patterns { Shape }

const style: Html = embed "style.html"

const cards_per_sheet = 4
const grid_millimeters = 84.0

// These follow style.html, and are shares of the side of a square or a slip.
const inner_height = 0.97  // within its borders
const text_picture_height = 0.605
const picture_file_height = 0.65

// The cards come from the book, so that they're the ones that claims are judged by.
pub fn cards_page(party: Party, saved: Book) -> Html {
  // Each of the book's cards is drawn once, in order, with the number that `check` knows it by
  // and the code that it accepts.
  claim before card_html(_, shown, squares, card, id) {
    shown == saved
      and last squares_of(saved) returned drawn
      and squares == drawn
      and id.number == card_html.calls.size + 1
      and saved.cards.get(id.number - 1) == card
      and id.code is not none
      and id.matches(saved)
  }

  claim card_html.calls.size == saved.cards.size

  symbols = squares_of(saved)
  var sheets = List<Html>()
  for first in 0..saved.cards.size by cards_per_sheet {
    var on_sheet = List<Html>()
    for at, card in saved.cards[first..].first_items(cards_per_sheet) {
      on_sheet.push(card_html(party, saved, symbols, card, CardId.on_card(saved, first + at + 1)))
    }

    sheets.push("<div class='sheet'>\n{on_sheet}</div>\n")
  }

  side = hundredths(grid_millimeters / F64(max(saved.grid.rows, saved.grid.columns)))
  page(
    party.title,
    "<main style='--side: {side}mm; --columns: {saved.grid.columns}'>\n{sheets}</main>",
  )
}

// Fitting a text takes a while, so each symbol is drawn once for all of the cards.
fn squares_of(saved: Book) -> List<Html> {
  saved.labels.map(label => label_html(label, label.face))
}

fn card_html(party: Party, saved: Book, symbols: [Html], card: Card, id: CardId) -> Html {
  var letters = List<Html>(), cells = List<Html>()
  if party.has_letters {
    for at in 0..saved.grid.columns { letters.push("<th>{labels.column_letters[at..at + 1]}</th>") }
  }

  for held in card {
    if held is some(symbol) {
      cells.push("<td>{symbols[symbol]}</td>")
    } else {
      cells.push("<td class='free'>FREE</td>")
    }
  }

  heading: Html = if letters.is_empty() { "" } else { "<tr>{letters}</tr>" }
  rows = table_rows(cells, saved.grid.columns)
  "<div class='card'><h2>{party.title}</h2><table>{heading}{rows}</table><p>Card {id.text()}</p></div>\n"
}

// A number is drawn as `digits`, since a slip shows its letter and a card doesn't. A card's code
// has to cover all that this shows.
fn label_html(label: Label, digits: Str) -> Html {
  match label.kind {
    :number => text_html("number", digits, inner_height)
    :word => text_html("word", label.name, inner_height)
    :text_picture => {
      caption = text_html("name", label.name, inner_height - text_picture_height)
      "<span class='picture'>{label.face}</span>{caption}"
    }
    :picture_file => {
      caption = text_html("name", label.name, inner_height - picture_file_height)
      "<img src='pictures/{label.face}' alt=''>{caption}"
    }
  }
}

fn text_html(class: Str, text: Str, height: F64) -> Html {
  fitted = lettering.fit(text, height)
  var parts: List<Html> = ["{fitted.parts[0]}"]
  for part in fitted.parts[1..] { parts.push("<wbr>{part}") }
  if fitted.may_cut_words {
    "<span class='{class}' style='--fit: {fitted.size}; overflow-wrap: anywhere'>{parts}</span>"
  } else {
    "<span class='{class}' style='--fit: {fitted.size}'>{parts}</span>"
  }
}

fn hundredths(length: F64) -> F64 { (100.0 * length).floor() / 100.0 }

// `timetable` begins with a row of headings.
pub fn caller_page(party: Party, saved: Book, timetable: [List<Text>], outlook: [Text]) -> Html {
  var cells = List<Html>(), notes = List<Html>(), rounds = List<Html>(), slips = List<Html>()
  for heading in timetable[0] { cells.push("<th>{heading}</th>") }
  for row in timetable[1..] {
    for cell in row { cells.push("<td>{cell}</td>") }
  }

  for sentence in outlook { notes.push("<li>{sentence}</li>") }
  for at, round in saved.rounds { rounds.push(round_html(saved.grid, round, at + 1)) }
  for label in saved.labels {
    slips.push("<div class='slip'>{label_html(label, label.name)}</div>")
  }

  page(party.title, """
    <h1>{party.title}</h1>
    <table class='timetable'>{table_rows(cells, timetable[0].size)}</table>
    <ul>{notes}</ul>
    <h2>Read this out beforehand</h2>
    <p>Shout when you have the pattern, since only those who shout can win. If several of you have
    it, the card that finished on the earliest call wins. Among those, the card that had the most
    squares marked at that call wins, counting a free one. Cards that are still level share.</p>
    <h2>Running a round</h2>
    <p><code>bingo call FOLDER --round N</code> draws a call and records it. If you draw from a hat,
    put what you drew after that command.</p>
    <p><code>bingo correct FOLDER --round N --call K CALL</code> puts a mistyped call right. K is its
    number in the round, and CALL is what it should have been.</p>
    <p><code>bingo calls FOLDER --round N</code> lists the calls so far.</p>
    <p><code>bingo check FOLDER --round N --card CARD</code> judges a claim by those calls.</p>
    <p><code>bingo award FOLDER --round N CARDS...</code> takes the cards of all who shouted, says
    who gets the prize, and closes the round.</p>
    <h2>Checking a claim</h2>
    <p>Type the card's number with its code, as in <code>--card 137-KQ7M</code>. A bare number
    doesn't notice a wrong folder, where that number is another card.</p>
    <h2>What wins</h2>
    {rounds}
    <div class='slips'><h2>Calls</h2>
    <p>Cut these out and draw them from a hat. Put them all back before each round.</p>
    {slips}</div>
    """)
}

fn round_html(grid: Grid, round: Round, number: Int) -> Html {
  shapes = round.pattern.shapes.map(shape => shape_html(grid, shape))
  hint = if shapes.size > 1 { ", any one of these" } else { "" }
  "<div class='round'><h3>Round {number}, for {round.prize}: {round.pattern.name}{hint}</h3>{shapes}</div>\n"
}

fn shape_html(grid: Grid, shape: Shape) -> Html {
  var cells = List<Html>()
  for square in 0..grid.size() {
    cells.push(if shape.has(square) { "<td class='needed'>●</td>" } else { "<td></td>" })
  }

  "<table class='shape'>{table_rows(cells, grid.columns)}</table>"
}

fn table_rows(cells: [Html], columns: Size) -> List<Html> {
  var rows = List<Html>()
  for row in cells.chunks(columns) { rows.push("<tr>{copy row}</tr>") }
  rows
}

fn page(title: Str, body: Html) -> Html {
  """
    <!doctype html>
    <html><head><meta charset='utf-8'><title>{title}</title>
    {style}</head><body>
    {body}
    </body></html>

    """
}
