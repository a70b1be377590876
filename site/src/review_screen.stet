// Where a commander reads the draft's changes, and publishes them.
import calls
import messages
import router
import widgets/toasts
import ../../src/publishing
import ./changes { Changes }
import ./draft_layout { DraftLayout }
import ./layout { Field }
import ./page_views { AllPagesLink }

table Say                  | text: Literal? {
  heading(revision: Int)   | `Review revision {revision}`
  is_final                 | `Once it's published, keepers can see it and it can't be changed.`
  nothing                  | `Nothing has changed since the last revision.`
  note                     | `Note for the keepers`
  note_hint                | `What has changed, and why`
  publish(revision: Int)   | `Publish revision {revision}`
  published(revision: Int) | `Revision {revision} is published.`
}

Say is translated

view ReviewScreen() at "/draft/review" in DraftLayout {
  live review = await Server.publishing.review()
  live decision = calls.deciding_on(@review.draft_version)

  <article>
    <AllPagesLink href="/draft"/>
    <hgroup><h2>{say(:heading(@review.revision))}</h2><p>{say(:is_final)}</p></hgroup>
    if @review.changes.is_empty() {
      <p class="empty">{say(:nothing)}</p>
    } else {
      <Changes steps={@review.changes}/>
      <form
        on.submit={
          revision = await Server.publishing.publish(@decision.seen, form)
          toasts.show(say(:published(revision)), kind: :success)
          router.push("/")
        }
      >
        <Field
          label={say(:note)}
          name="note"
          placeholder={say(:note_hint)}
          required
          autocomplete="off"
        />
        <footer><button class="primary">{say(:publish(@review.revision))}</button></footer>
      </form>
    }
  </article>
}
