// The first screen, which has every open leak.
import icons { Icon }
import widgets/relative_time { RelativeTime }
import ../../src/board { OpenLeak }
import ./layout { Shell }
import ./marks_line { WhereToCut }
import ./plot { Bar, Lane, Plot }
import ./stale_warning { StayInTouch }
import ./wording { caution, headline, only_waiting }

view BoardScreen() at "/" in Shell {
  live today = await Server.board.open_leaks()

  <title>"Leak board"</title>
  <StayInTouch shown={@today} ask={() => await Server.board.open_leaks()}/>
  <main class="flow">
    <header>
      <h1>"Leak board"</h1>
      if @today.may_open_leak {
        <a class="button primary" href="/new-leak"><Icon name={icons.plus}/>"Open a leak"</a>
      }
    </header>
    if @today.leaks.is_empty() {
      <div class="card empty">
        <Icon name={icons.droplets}/>
        <h2>"No open leaks"</h2>
        <p>"When a supervisor opens one, it shows up here, ready for readings."</p>
      </div>
    } else {
      <Tallies leaks={@today.leaks}/>
      <ul class="board">
        for leak in @today.leaks { <LeakCard leak={leak}/> }
      </ul>
    }
  </main>
}

view Tallies(leaks: List<OpenLeak>) {
  <dl class="tallies">
    <div class="stage-cleared">
      <dt>"Cleared to dig"</dt>
      <dd>{leaks.count(it => it.stage is :cleared)}</dd>
    </div>
    <div class="stage-ready">
      <dt>"Ready for approval"</dt>
      <dd>{leaks.count(it => it.stage is :ready)}</dd>
    </div>
    <div class="stage-disputed">
      <dt>"On hold or in doubt"</dt>
      <dd>{leaks.count(it => it.stage is :on_hold | :disputed | :wrong_speed)}</dd>
    </div>
    <div class="stage-listening">
      <dt>"Need more readings"</dt>
      <dd>{leaks.count(it => it.stage is :listening)}</dd>
    </div>
  </dl>
}

view LeakCard(leak: OpenLeak) {
  <li class="card leak-card stage-{leak.stage.name}">
    <hgroup>
      <h2><a href="/leaks/{leak.id}">{leak.pipe.street}</a></h2>
      <p>{leak.pipe.description}</p>
    </hgroup>
    <p class="state">
      <strong>{headline(leak.stage, leak.verdict)}</strong>
      if leak.stretch is some(stretch) { <span>{stretch.label()}</span> }
    </p>
    if leak.marks is some(marks) { <WhereToCut marks={marks}/> }
    if leak.awaits_lifting { <p class="danger">{only_waiting}</p> }
    for i, warning in leak.warnings key i { <p class="warning">{caution(warning)}</p> }
    <Strip leak={leak}/>
    <p class="counts">
      <span>
        {leak.reading_count.with_noun("current reading", "current readings")}
        if leak.dry_hole_count > 0 {
          " · {leak.dry_hole_count.with_noun("dry hole", "dry holes")}"
        }
      </span>
      <RelativeTime at={leak.changed_at} is_past={true}/>
    </p>
  </li>
}

// The diagram in one line, with all of the ranges on the pipe itself.
view Strip(leak: OpenLeak) {
  live window = leak.pipe.whole()

  <Plot label="The ranges along the pipe" window={@window} shared={none} class="strip">
    <Lane label="" class="pipe">
      for i, range in leak.ranges key i { <Bar window={@window} stretch={range} class="bar"/> }
      if leak.stretch is some(stretch) { <Bar window={@window} stretch={stretch} class="shared"/> }
    </Lane>
  </Plot>
}
