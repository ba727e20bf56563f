// One issue's part of the report.
import ../cursor
import ../rules/report { Finding, Quote, Side }
import ../rules/review { Stance }
import ./labels { StanceIcon }

const quotes_shown_at_first = 4

table person(stance: Stance) -> Str {
  :support => "supporter"
  :object  => "objector"
  :comment => "commenter"
}

pub view IssueFindings(finding: Finding) {
  live mixed = finding.on_both_sides()

  <section class="finding">
    <h2>{finding.name}</h2>
    if @mixed > 0 {
      <p class="muted">
        "{@mixed.with_noun("respondent is", "respondents are")} counted on both sides."
      </p>
    }
    <div class="sides">
      <SideFindings side={finding.object}/>
      <SideFindings side={finding.support}/>
      if finding.comment.tally.total > 0 { <SideFindings side={finding.comment}/> }
    </div>
  </section>
}

view SideFindings(side: Side) {
  tally = side.tally
  noun = person(side.stance)

  <div class="camp stance-{side.stance.name}">
    <h3><StanceIcon stance={side.stance}/>{tally.total.with_noun(noun, "{noun}s")}</h3>
    if tally.total > 0 {
      <p class="breakdown">
        "{tally.campaign} by campaign text only · {tally.own} in own words only · {tally.both} by both"
      </p>
    }
    <Quotes class="campaign-text" title="Campaign text" quotes={side.campaign_text}/>
    <Quotes class="remarks" title="Original remarks" quotes={side.remarks}/>
  </div>
}

// The quotes that are folded away are still drawn, so that a printout has them all.
view Quotes(title: Str, quotes: [Quote], ...div) {
  var is_unfolded = false

  if quotes.is_empty() { return }
  <div ...>
    <h4>{title}</h4>
    for i, quote in quotes {
      <blockquote class.folded={i >= quotes_shown_at_first and not @is_unfolded}>
        <q>{quote.text}</q> " "
        <button class="link" on.click={cursor.show_in_letter(quote.letter_id, quote.position)}>
          if quote.writers > 1 { "{quote.writers} respondents" } else { {quote.name} }
        </button>
      </blockquote>
    }
    if quotes.size > quotes_shown_at_first {
      <button class="small screen-only" on.click={@is_unfolded = not @is_unfolded}>
        if @is_unfolded { "Show fewer" } else { "Show all {quotes.size}" }
      </button>
    }
  </div>
}
