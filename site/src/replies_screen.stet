import avatar { Avatar }
import ./copy_button { CopyButton }
import ./desk
import ./replies

pub view RepliesScreen() {
  drafts = replies.drafts(desk.plan)

  <div class="stack">
    <header>
      <hgroup>
        <h1>"Replies"</h1>
        <p>"A draft for each person, to paste into mail or chat. They follow your decisions."</p>
      </hgroup>
    </header>
    if drafts.is_empty() {
      <p class="card empty">"Decide a request, and its reply appears here."</p>
    }
    <div class="letters">
      for reply in drafts {
        <article class="card stack">
          <header class="row">
            <Avatar name={reply.name} aria-hidden="true"/>
            <h2>{reply.name}</h2>
            <CopyButton
              text={reply.message()}
              class="small end"
              aria-label="Copy the reply to {reply.name}"
            />
          </header>
          for index, paragraph in reply.paragraphs key index { <p>{paragraph}</p> }
        </article>
      }
    </div>
  </div>
}
