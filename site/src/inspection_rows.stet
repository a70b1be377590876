// The fields of an inspection: one row for each page number, and one to add a stray sheet.
import editing { Draft }
import messages
import ../../share/findings { Entry, Mark, Verdict, Wording }
import ../../src/inspections { PublishedNumber }
import ./page_views { PageNumber }

table Say                                | text: Literal? {
  page(number: Text)                     | `Page {number}`
  as_recorded                            | `As recorded`
  missing                                | `Missing`
  unusable                               | `Unusable: damaged, or several`
  another_sheet                          | `Another sheet`
  stray                                  | `Stray sheet`
  code(number: Text)                     | `Check code on page {number}`
  code_hint                              | `Check code`
  type_code                              | `Type the six characters at the foot of the sheet, from 0 to 9 and A to F.`
  agrees                                 | `That's the recorded sheet, so it's no finding.`
  rightly_missing                        | `The recorded revision has no such page, so that's no finding.`
  unknown_code                           | `That code doesn't identify one published wording, so the sheet counts as unusable.`
  known_code(title: Text, revision: Int) | `That's “{title}” as published in revision {revision}.`
  stray_number                           | `Number of a sheet that isn't listed`
  add                                    | `Add the sheet`
  is_listed(number: Text)                | `Page {number} is listed above. Mark it there.`
  never_published(number: Text)          | `No page {number} has ever been published. Take that sheet out.`
}

Say is translated

pub view EntryRow(edit entry: Draft<Entry>, wordings: List<Wording>) {
  live number: Text = @entry.number.text()
  live recorded = wordings.first_where(it => it.is_recorded)
  live verdict = @entry.value().map(it => findings.judge(it, wordings))

  <li class="entry" class.differs={@verdict is some(:differs(_))}>
    <PageNumber number={@number}/>
    if @recorded is some(it) {
      <div class="title">{it.title}</div>
      <code>{it.code}</code>
    } else {
      <div class="title muted">{say(:stray)}</div>
    }
    <select aria-label={say(:page(@number))} value={edit @entry.mark}>
      <option value="as_recorded">{say(:as_recorded)}</option>
      <option value="missing">{say(:missing)}</option>
      <option value="unusable">{say(:unusable)}</option>
      <option value="another_sheet">{say(:another_sheet)}</option>
    </select>
    if @entry.mark.value() == :another_sheet and @verdict is some(judged) {
      <div class="row meaning">
        <input
          aria-label={say(:code(@number))}
          placeholder={say(:code_hint)}
          value={edit @entry.code}
          autocomplete="off"
          autocapitalize="characters"
          spellcheck="false"
        />
        <output>{meaning_of_code(judged, wordings)}</output>
      </div>
    } else if @entry.mark.value() == :missing and @verdict == :agrees {
      <output class="meaning">{say(:rightly_missing)}</output>
    }
  </li>
}

fn meaning_of_code(verdict: Verdict, wordings: [Wording]) -> Text {
  match verdict {
    :not_a_code => say(:type_code)
    :agrees => say(:agrees)
    :differs(:sheet(_, issued_in)) => {
      wording =
        wordings.first_where(it => it.issued_in == issued_in) else panic("it was judged by these")
      say(:known_code(wording.title, issued_in))
    }
    :differs(:missing | :unusable) => say(:unknown_code)
  }
}

pub view StrayField(published: List<PublishedNumber>, entered: List<Entry>, on.add: Text) {
  var typed = ""
  var refusal: Say? = none

  fn add() {
    number = findings.as_printed(@typed)
    if number == "" { return }
    if entered.any(it => it.number == number) {
      @refusal = :is_listed(number)
    } else if not published.any(it => it.number == number) {
      @refusal = :never_published(number)
    } else {
      (@typed, @refusal) = ("", none)
      on.add(number)
    }
  }

  <div class="row stray">
    <label>
      {say(:stray_number)}
      <input
        value={edit @typed}
        autocomplete="off"
        autocapitalize="characters"
        on.change={add()}
        on.keydown.enter.prevent={add()}
      />
    </label>
    <button type="button" on.click={add()}>{say(:add)}</button>
    if @refusal is some(why) { <p class="alert warning" role="alert">{say(why)}</p> }
  </div>
}
