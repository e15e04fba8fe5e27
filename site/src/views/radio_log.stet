// What has been heard today, newest first.
import ../rules/words
import ../session

pub view RadioLog() {
  <section class="panel" aria-label="Radio">
    <h2>"Radio"</h2>
    <div class="reports" role="log" aria-label="Reports" tabindex="0">
      for i, report in reverse session.playthrough.reports key i {
        <div class="report tone-{report.tone.name}" class.fresh={session.now - report.at < 20}>
          <time>{words.time(report.at)}</time>
          <p>{report.text}</p>
        </div>
      }
      <div class="report tone-news" class.fresh={session.playthrough.reports.is_empty()}>
        <strong>"Briefing"</strong>
        if not session.drill.briefing.is_empty() { <p>{session.drill.briefing}</p> }
        <p>
          "Everyone needs one portion at breakfast, lunch and dinner."
          if session.drill.beans > 0 { " The night shift has put beans to soak." }
        </p>
        <p>
          "Start the batches proposed below, or choose your own. Then run the clock, and send the food out when it's ready."
        </p>
      </div>
    </div>
  </section>
}
