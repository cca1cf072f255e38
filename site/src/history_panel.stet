// What has happened to a specimen, with a box for writing to the other side.
import widgets/relative_time { RelativeTime }
import ../../src/history { Line }

const recent_count = 6

pub view History(specimen_id: Str, lines: [Line]) {
  var shows_all = false

  <section id="messages" class="card panel" aria-label="History and messages">
    <h2>"History and messages"</h2>
    <form
      class="panel"
      on.submit={
        await Server.history.send_message(specimen_id, form)
        form.reset()
      }
    >
      <textarea
        name="text"
        aria-label="Message"
        placeholder="Ask a question, or add a note"
        required
      ></textarea>
      <div class="row"><button class="small end">"Send"</button></div>
    </form>
    <ol class="history">
      for i, line in lines if @shows_all or i < recent_count {
        <li>
          <p><strong>{line.author}</strong> " {line.summary}"</p>
          if line.quote is some(quote) { <blockquote class="prose">{quote}</blockquote> }
          <small class="muted"><RelativeTime at={line.at} is_past={true}/></small>
        </li>
      }
    </ol>
    if lines.size > recent_count and not @shows_all {
      <button class="small ghost" on.click={@shows_all = true}>"Show all {lines.size}"</button>
    }
  </section>
}
