// The report: each issue's supporters and objectors, and what they wrote.
import ../desk
import ../rules/report { findings_of }
import ./balance_chart { BalanceChart }
import ./issue_findings { IssueFindings }

pub view ReportTab() {
  live findings = findings_of(desk.letters, desk.decided)

  <div class="report">
    <header>
      <hgroup>
        <h1>"What residents said"</h1>
        <p>"Each respondent counts once for each issue and stance, however often they say it."</p>
      </hgroup>
    </header>
    <Totals/>
    if @findings.is_empty() {
      <p class="empty">
        "There's nothing to count yet. Open a letter, add an issue and label a sentence."
      </p>
    } else {
      <BalanceChart findings={@findings}/>
      for finding in @findings { <IssueFindings finding={finding}/> }
    }
  </div>
}

view Totals() {
  live responses = desk.letters.responses
  live respondents = Set.of(@responses.map(it => it.respondent)).size
  live personal = @responses.count(it => desk.letters.has_own_words(it))
  live unread = @responses.size - desk.read_count

  <dl class="stats">
    <div><dt>"Letters"</dt><dd>"{@responses.size}"</dd></div>
    <div><dt>"Respondents"</dt><dd>"{@respondents}"</dd></div>
    <div><dt>"Letters with own words"</dt><dd>"{@personal}"</dd></div>
    <div><dt>"Letters read"</dt><dd>"{desk.read_count}"</dd></div>
  </dl>
  if @unread > 0 {
    <p class="alert warning">
      "Provisional: {@unread.with_noun("letter has", "letters have")} sentences left to review."
    </p>
  }
}
