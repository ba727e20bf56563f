// A bar for each issue, with objectors to one side and supporters to the other.
import ../rules/report { Finding, Side }
import ../rules/tally { Source }

pub view BalanceChart(findings: [Finding]) {
  live longest = findings.map(it => max(it.support.tally.total, it.object.tally.total)).max() else 0

  <figure class="chart">
    <div class="line heads">
      <span class="issue"></span>
      <b class="stance-object">"Objectors"</b>
      <b class="stance-support">"Supporters"</b>
    </div>
    for finding in findings {
      <div class="line">
        <span class="issue">{finding.name}</span>
        <Bar side={finding.object} longest={@longest}/>
        <Bar side={finding.support} longest={@longest}/>
      </div>
    }
    <figcaption>
      for source in Source.all {
        <span><i class="from-{source.name}"></i>{source.title}</span>
      }
    </figcaption>
  </figure>
}

view Bar(side: Side, longest: Int) {
  <div class="bar stance-{side.stance.name}">
    for source in Source.all {
      count = side.tally.using(source)
      if count == 0 { continue }
      <i
        class="from-{source.name}"
        data-tip="{source.title}: {count}"
        style.width="{100.0 * F64(count) / F64(longest)}%"
      ></i>
    }
    <b>"{side.tally.total}"</b>
  </div>
}
