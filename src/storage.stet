// The party's folder: its plan, its pages, its rounds' records and its lock. No other module may
// use files, and only main may use this one.
part storage/inputs, storage/picture_files

import cli
import io
import json
import markup
import unicode
import ./book { Book }
import ./party { Party }
import ./problems { Problem }
import ./records { Record }

fn plan_file(folder: cli.File) -> Path { "{folder.path()}/plan.json" }

fn cards_file(folder: cli.File) -> Path { "{folder.path()}/cards.html" }

fn record_file(folder: cli.File, round: Int) -> Path { "{folder.path()}/round-{round}.json" }

// Cards may have been printed from a plan, so it's never replaced.
pub fn refuse_to_replace(folder: cli.File) {
  if io.exists(plan_file(folder)) {
    fail Problem {
      message: "{folder.text()} already has a plan. Choose another folder, or remove its plan.json",
    }
  }
}

pub data Printouts { cards_page: Html, caller_page: Html, picture_files: List<(Text, List<u8>)> }

// plan.json goes last, so a folder that has it is complete, and one that doesn't can be reused.
pub fn save_plan(folder: cli.File, saved: Book, printouts: Printouts) {
  claim if succeeds {
    any io.save(name, contents, _) returned _ {
      name == cards_file(folder) and contents == printouts.cards_page.text().bytes
    }
  }

  claim if succeeds {
    last io.save(name, contents, _) returned _
      and name == plan_file(folder)
      and json.spells(contents, saved)
  }

  path = folder.path()
  io.make_folders(path)
  _lock = io.lock("{path}/")
  refuse_to_replace(folder)
  if not printouts.picture_files.is_empty() { io.make_folders("{path}/pictures") }
  for (name, contents) in printouts.picture_files { save_picture(folder, name, contents) }
  io.save(cards_file(folder), printouts.cards_page.text())
  io.save("{path}/caller.html", printouts.caller_page.text())
  io.save(plan_file(folder), saved.encode())
}

pub fn read_plan(folder: cli.File) -> Book {
  // The book is the one in that folder's plan.json.
  claim if succeeds {
    last io.read(name, _) returned contents
      and name == plan_file(folder)
      and last Book.decode(read) returned found
      and read == contents
      and found == result
  }

  contents = io.read(plan_file(folder))
  Book.decode(contents) catch e { fail Problem { message: "the plan is damaged: {e.reason}" } }
}

pub fn read_record(folder: cli.File, saved: Book, round: Int) -> Record {
  file = record_file(folder, round)
  contents = io.read(file) catch io.Error { reason: :missing, .. } { return Record.new(round) }

  // The run that wrote this may not have synced its name, and what's shown has to last.
  io.sync_parent(file)
  Record.decode(contents, saved, round) catch e {
    fail Problem { message: "{file.display()} {e.reason}. Remove it to start round {round} again" }
  }
}

fn save_record(folder: cli.File, saved: Book, record: Record) {
  claim before io.save(name, contents, is_durable) {
    name == record_file(folder, record.round)
      and contents == record.encode(saved).bytes
      and is_durable
  }

  io.save(record_file(folder, record.round), record.encode(saved))
}

// Every change to a record goes through here, one run at a time. Returns what's now saved.
pub fn change_record<E>(
  folder: cli.File,
  saved: Book,
  round: Int,
  change: fn(edit Record) fails E,
) -> Record {
  _lock = io.lock("{folder.path()}/")
  before = read_record(folder, saved, round)
  var record = copy before
  change(edit record)
  if record != before { save_record(folder, saved, record) }
  record
}
