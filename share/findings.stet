// What an inspector enters for one page number, and what that means. The screen and the server both
// ask `judge`, so what's saved is what the screen said.

pub type Mark = as_recorded | missing | unusable | another_sheet

// `code` is as it was typed, and only counts for another sheet.
pub data Entry { key number: Text, mark: Mark, code: Text = "" }

// How a binder differs from its recorded revision at one page number. A sheet has the wording that
// revision `issued_in` gave that number, which nothing later can alter.
pub type Finding = missing | unusable | sheet(code: Text, issued_in: Int)

// By page number, in filing order.
pub type Findings = Map<Text, Finding>

// One of the different wordings that a number has been published with. `issued_in` is the first
// revision that had it, and `is_recorded` says whether the binder's recorded revision has it.
pub data Wording { issued_in: Int, title: Text, code: Text, is_recorded: Bool }

pub type Verdict = agrees | differs(Finding) | not_a_code

// `wordings` are all those of the entry's number.
pub fn judge(entry: Entry, wordings: [Wording]) -> Verdict {
  spec code = as_printed(entry.code)
  spec is_typed = entry.mark == :another_sheet and is_code(code)
  spec match_count = wordings.count(it => it.code == code)

  claim (result == :not_a_code) == (entry.mark == :another_sheet and not is_code(code))
  claim (result == :differs(:missing))
    == (entry.mark == :missing and wordings.any(it => it.is_recorded))
  claim (result == :differs(:unusable))
    == (entry.mark == :unusable or (is_typed and match_count != 1))

  // A sheet is only left in the binder on the strength of a code that one wording has.
  claim if is_typed and match_count == 1 {
    any it in wordings {
      it.code == code
        and result == if it.is_recorded { :agrees } else { :differs(:sheet(it.code, it.issued_in)) }
    }
  }

  claim if result is :differs(:sheet(_, _)) { is_typed and match_count == 1 }

  match entry.mark {
    :as_recorded => :agrees
    :missing => if wordings.any(it => it.is_recorded) { :differs(:missing) } else { :agrees }
    :unusable => :differs(:unusable)
    :another_sheet => judge_code(as_printed(entry.code), wordings)
  }
}

fn judge_code(code: Str, wordings: [Wording]) -> Verdict {
  if not is_code(code) { return :not_a_code }
  [only] = wordings.filter(it => it.code == code) else return :differs(:unusable)
  if only.is_recorded { :agrees } else { :differs(:sheet(only.code, only.issued_in)) }
}

// A page number or a check code that someone has typed, as a sheet has it.
pub fn as_printed(typed: Str) -> Text { typed.trim().upper_ascii() }

fn is_code(code: Str) -> Bool {
  code.size == 6 and code.bytes.all(byte => byte is '0'..='9' | 'A'..='F')
}

// The entry that the next inspection starts with.
pub fn Finding.entry(self, number: Str) -> Entry {
  match self {
    :missing => Entry { number, mark: :missing }
    :unusable => Entry { number, mark: :unusable }
    :sheet(code, _) => Entry { number, mark: :another_sheet, code }
  }
}

// A binder's record when an inspection began: how many entries its log had, and which list was
// open.
pub data Began { log_size: Int, list_number: Int? }

// Each confirmation, correction and inspection is logged. A list that came and went moved no paper.
pub fn Began.is_overtaken(self, now: Began) -> Bool {
  now.log_size != @log_size or (now.list_number is not none and now.list_number != @list_number)
}
