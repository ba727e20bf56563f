// The report: each issue's supporters and objectors, and what they wrote.
import browser
import icons { Icon }
import ../desk
import ../rules/ledger { entries_csv, entries_of, totals_csv }
import ../rules/report { findings_of }
import ./balance_chart { BalanceChart }
import ./issue_findings { IssueFindings }
import ./ledger_table { LedgerTable }

pub view ReportTab() {
  live findings = findings_of(desk.letters, desk.decided)
  live entries = entries_of(desk.letters, @findings)

  <div class="report">
    <header>
      <hgroup>
        <h1>"What residents said"</h1>
        <p>"Each respondent counts once for each issue and stance, however often they say it."</p>
      </hgroup>
      <div class="row screen-only">
        <button on.click={Files.download(File([totals_csv(@findings)], "totals.csv"))}>
          <Icon name={icons.download}/>"Totals (CSV)"
        </button>
        <button on.click={Files.download(File([entries_csv(@entries)], "names.csv"))}>
          <Icon name={icons.download}/>"Names (CSV)"
        </button>
        <button on.click={Window.print()}><Icon name={icons.printer}/>"Print"</button>
      </div>
    </header>
    <Totals/>
    if @findings.is_empty() {
      <p class="empty">
        "There's nothing to count yet. Open a letter, add an issue and label a sentence."
      </p>
    } else {
      <BalanceChart findings={@findings}/>
      for finding in @findings { <IssueFindings finding={finding}/> }
      <section class="screen-only">
        <h2>"Who was counted"</h2>
        <LedgerTable entries={@entries}/>
      </section>
    }
  </div>
}

view Totals() {
  live responses = desk.letters.responses
  live respondents = Set.of(@responses.map(it => it.respondent)).size
  live personal = @responses.count(it => desk.letters.has_own_words(it))
  live unread = @responses.size - desk.read_count

  <dl class="stats">
    <div><dt>"Letters"</dt><dd>"{@responses.size}"</dd></div>
    <div><dt>"Respondents"</dt><dd>"{@respondents}"</dd></div>
    <div><dt>"Letters with own words"</dt><dd>"{@personal}"</dd></div>
    <div><dt>"Letters read"</dt><dd>"{desk.read_count}"</dd></div>
  </dl>
  if @unread > 0 {
    <p class="alert warning">
      "Provisional: {@unread.with_noun("letter has", "letters have")} sentences left to review."
    </p>
  }
}
