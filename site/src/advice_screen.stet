// Every supply's advice, with those that need a change first.
import ../../src/advice { Advice, Finding }
import ../../src/replay { Verdict }
import ./advice_views { AdviceLine, keep_buttons }
import ./layout { Shell }
import ./stopping { watching }
import ./wait_chart { ChartKey, WaitChart }

table Heading | title: Str         | tone: Literal {
  too_few     | "Need more"        | "danger"
  too_many    | "Have too many"    | "warning"
  just_right  | "Just right"       | "success"
  too_early   | "Too early to say" | "muted"
}

table heading_for(verdict: Verdict) -> Heading {
  :too_few      => :too_few
  :too_many     => :too_many
  :just_right   => :just_right
  :too_early(_) => :too_early
}

view AdviceScreen() at "/advice" in Shell {
  live findings = await Server.advice.findings()
  live latest = Map.of(@findings, it => (it.advice.supply_id, it.latest))
  live watch = watching(keep_buttons(@findings.map(it => it.advice)), @latest)

  <title>"Advice"</title>
  <header>
    <hgroup>
      <h1>"How many spares to keep"</h1>
      <p>"Keep as many as were ever opened and not yet replaced at one time."</p>
    </hgroup>
  </header>
  if @findings.is_empty() {
    <p class="empty">"There's nothing to advise on until the closet has supplies."</p>
    return
  }
  <dl class="stats">
    for heading in Heading.all {
      <div>
        <dt><span class="status {heading.tone}">{heading.title}</span></dt>
        <dd>"{@findings.count(it => heading_for(it.advice.verdict) == heading)}"</dd>
      </div>
    }
  </dl>
  <ChartKey/>
  for heading in Heading.all {
    alike = @findings.filter(it => heading_for(it.advice.verdict) == heading)
    if alike.is_empty() { continue }
    <div class="stack verdict">
      <h2>{heading.title}</h2>
      <ul class="tiles">
        for finding in alike key finding.advice.supply_id {
          <FindingCard finding={finding} watch={@watch}/>
        }
      </ul>
    </div>
  }
}

view FindingCard(finding: Finding, watch: watching<Advice>) {
  <li class="card stack finding">
    <div class="row">
      <h3><a href="/supplies/{finding.advice.supply_id}?section=waits">{finding.name}</a></h3>
      <small class="muted end">
        if finding.recent_waits.size < finding.wait_count { "Last {finding.recent_waits.size} of " }
        {finding.wait_count.with_noun("wait", "waits")}
      </small>
    </div>
    <WaitChart waits={finding.recent_waits} advice={finding.advice}/>
    <AdviceLine name={finding.name} advice={finding.advice} watch={watch}/>
  </li>
}
