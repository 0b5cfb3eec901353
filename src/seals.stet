// A seal says what a closed month's folder has to hold.
//
// It's kept both inside the folder and outside it, and is saved outside before the folder appears.
// So if the folder is lost, it can only be made again with the same results.
import io
import json { Json }
import time { YearMonth }
import ./book { Book, seal_name }
import ./cutoff { Drained }
import ./drafts { Draft }
import ./failures { Refused, lost }
import ./plan { Plan }
import ./records
import ./reports

pub data Seal {
  plan: Plan,
  postings_checksum: Text,
  held_checksum: Text,
  report_checksums: Map<Text, Text> = Map(),  // The first version saved none.
  payouts_checksum: Text? = none,             // Versions without payouts saved none.
}

pub Seal is Json { is_saved = true }

// The part that's kept outside the folder. The list of excluded imports tells of rows that were
// never synced, so a power cut may change it before an interrupted close is run again.
pub fn Seal.lasting_part(self) -> Seal {
  var lasting = copy self
  lasting.report_checksums.retain((name, _) => name != reports.excluded_name)
  lasting
}

// It takes both signs, so that damage to one can't cancel the month's debts.
pub fn Seal.lacks_payouts(self) -> Bool {
  @payouts_checksum is none and not @report_checksums.has(reports.payouts_name)
}

pub fn Seal.check_plan(self, month: YearMonth, plan: Plan) {
  if @plan != plan {
    fail Refused { reason: "{month} was closed under another plan, and can't be changed" }
  }
}

// There's none if the month hasn't been sealed, or if the first version closed it, since that kept
// only the seal inside the folder.
pub fn read_outside(book: Book, month: YearMonth) -> Seal? {
  records.read_one<Seal>(book.seal_path(month)) catch io.Error { reason: :missing, .. } {
    return none
  }
}

// Whether the seal outside the month's folder shows that it was sealed without payouts.
pub fn predates_payouts(book: Book, month: YearMonth) -> Bool {
  claim if succeeds and result {
    any read_outside(from, asked) returned found {
      from == book and asked == month and found is some(seal) and seal.payouts_checksum is none
    }
  }

  read_outside(book, month) is some(kept) and kept.lacks_payouts()
}

// Fails if the month has ever had another seal.
pub fn commit_to(book: Book, drained: Drained, seal: Seal) {
  claim before drafts.write(folder, _, _) { folder == book.root }
  claim before Draft.publish(_, _) { Drained.check returned _ }
  claim if succeeds {
    any read_outside(from, asked) returned kept {
      from == book
        and asked == drained.month
        and (kept == seal or (kept is none and Draft.publish(name: seal_name(asked)) returned _))
    }
  }

  month = drained.month
  match read_outside(book, month) {
    none => _ = drafts.write(book.root, json.encode(seal), draft => {
      drained.check(book)
      draft.publish(seal_name(month))
    })
    some(kept) => {
      kept.check_plan(month, seal.plan)
      if kept != seal { fail lost(book.closed_folder(month)) }
    }
  }
}
