// The folder that holds every month:
//
//   book.json           names the first month
//   2027-01-imports/    the batches that pinned January
//   2027-01-register/   their numbers
//   2027-01-closed/     January's reports, once it is closed
//   2027-01-seal.json   what that folder has to hold
//   2027-02-imports/    the latest of these is the open month
import io
import json { Json }
import time { YearMonth }
import ./failures { Refused, damaged }
import ./records

pub type Book { pub readonly root: Path, pub readonly first: YearMonth }

data Cover { first_month: YearMonth }
Cover is Json { is_saved = true }

// Running this again with the same month finishes a run that was interrupted, or replaces a lost
// book.json, and changes nothing otherwise.
pub fn create(root: Path, first: YearMonth) {
  io.make_folders(root)
  if not io.exists(cover_path(root)) and earliest_month(root) is some(began) and began != first {
    fail already_a_book(root, began)
  }

  cover = json.encode(Cover { first_month: first })
  io.save_new(cover_path(root), cover) catch io.Error { reason: :exists, .. } {}

  book = open(root)
  if book.first != first { fail already_a_book(root, book.first) }
  if book.latest_month() is none { io.make_folders(book.imports_folder(first)) }
  book.sync()
}

pub fn open(root: Path) -> Book {
  // The listing comes first, so that a book which is started meanwhile isn't said to lack a cover.
  earliest = earliest_month(root)
  path = cover_path(root)
  cover = records.read_one<Cover>(path) catch io.Error { reason: :missing, .. } {
    began = earliest else fail not_a_book(root)
    fail Refused { reason: "{path.display()} is missing: restore it, or run init {began}" }
  }

  // A close would overlook any month before the first, and pay its sales again.
  if earliest is some(began) and began < cover.first_month { fail damaged(path) }
  Book { root, first: cover.first_month }
}

fn cover_path(root: Path) -> Path { "{root}/book.json" }

fn earliest_month(root: Path) -> YearMonth? {
  names = io.list_names(root) catch io.Error { reason: :missing, .. } { return none }
  names.filter_map(name => closed_month_in(name) else opened_month_in(name)).min()
}

fn not_a_book(root: Path) -> Refused {
  Refused { reason: "{root.display()} isn't a book yet: run init" }
}

fn already_a_book(root: Path, began: YearMonth) -> Refused {
  Refused { reason: "{root.display()} is already a book, which began in {began}" }
}

pub fn Book.months_before(self, month: YearMonth) -> List<YearMonth> {
  claim result.size == max(@first.months_until(month), 0)
  claim every at, earlier in result { @first.months_until(earlier) == at }

  List.filled_by(
    max(@first.months_until(month), 0),
    at => @first.plus_months(at) else panic("it's before `month`"),
  )
}

pub fn Book.imports_folder(self, month: YearMonth) -> Path { "{@root}/{month}-imports" }

pub fn register_name(month: YearMonth) -> Text { "{month}-register" }

pub fn Book.register_folder(self, month: YearMonth) -> Path { "{@root}/{register_name(month)}" }

pub fn Book.closed_folder(self, month: YearMonth) -> Path { "{@root}/{month}-closed" }

// Where `file_trees.save_tree_with` builds the closed folder, before it appears.
pub fn Book.partial_closed_folder(self, month: YearMonth) -> Path {
  "{@root}/.partial-tree-of-{month}-closed"
}

pub fn seal_name(month: YearMonth) -> Text { "{month}-seal.json" }

pub fn Book.seal_path(self, month: YearMonth) -> Path { "{@root}/{seal_name(month)}" }

pub fn Book.is_sealed(self, month: YearMonth) -> Bool { io.exists(@seal_path(month)) }

pub fn Book.is_closed(self, month: YearMonth) -> Bool { io.exists(@closed_folder(month)) }

// How far a month's close has got, as far as the book shows.
pub type Stage =
  | unsealed
  | unfinished  // it's the last that was sealed, and its folder may be still to appear
  | closed
  | lost  // it has no folder, though a later month was sealed, which needed it

// Find `latest_sealed` first, so that a month which is closed meanwhile isn't called lost.
pub fn Book.stage_of(self, month: YearMonth, latest_sealed: YearMonth?) -> Stage {
  if @is_closed(month) { return :closed }
  latest = latest_sealed else return :unsealed
  if month < latest { :lost } else if month == latest { :unfinished } else { :unsealed }
}

pub fn Book.lacks_its_reports(self, month: YearMonth) -> Bool {
  @stage_of(month, @latest_sealed()) is :unfinished | :lost
}

// The latest month that has a seal or a closed folder.
pub fn Book.latest_sealed(self) -> YearMonth? {
  io.list_names(@root).filter_map(name => closed_month_in(name)).max()
}

// Months are sealed in order, so this includes any that has since been lost.
pub fn Book.sealed_months(self) -> List<YearMonth> {
  @first.through(@latest_sealed() else return [])
}

fn closed_month_in(name: Str) -> YearMonth? {
  YearMonth.parse(try (name.strip_suffix("-closed") else name.strip_suffix("-seal.json")))
}

fn opened_month_in(name: Str) -> YearMonth? {
  YearMonth.parse(try (name.strip_suffix("-imports") else name.strip_suffix("-register")))
}

// The month that a new import goes into.
pub fn Book.open_month(self) -> YearMonth { @latest_month() else fail not_a_book(@root) }

// It looks at more than the imports, so that a month can't reopen if the folder after it is lost.
fn Book.latest_month(self) -> YearMonth? {
  io.list_names(@root)
    .filter_map(name => {
      if closed_month_in(name) is some(closed) { return closed.plus_months(1) }
      opened_month_in(name)
    })
    .max()
}

// Whoever opened or closed a month may have been killed before that was safe from a power cut, so
// call this before relying on it.
pub fn Book.sync(self) { io.sync(@root) }
