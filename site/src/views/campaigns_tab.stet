// The form letters, each shown once, so that they can be labelled before any copy is opened.
import ../cursor
import ../desk
import ../rules/campaigns { Campaign, is_long }
import ./inspector { Inspector }
import ./paper { Paper }

pub view CampaignsTab() {
  if cursor.campaign is some(campaign) {
    <div class="workbench">
      <CampaignList/>
      <Paper key={campaign.name}>
        <hgroup>
          <h1>{campaign.name}</h1>
          <p>
            "Used in {campaign.letter_count} letters · {campaign.adapted_count} with own words too"
          </p>
        </hgroup>
        <WaitingBadge campaign={campaign}/>
      </Paper>
      <Inspector/>
    </div>
  } else {
    <p class="empty">"No two respondents have used the same sentence."</p>
  }
}

view CampaignList() {
  live reviewed = desk.shared.count(it => desk.decided.is_reviewed(it.passage))

  <aside class="sidebar" aria-label="Campaigns">
    <header>
      <label class="progress">
        "{@reviewed} of {desk.shared.size.with_noun("shared sentence", "shared sentences")} reviewed"
        <progress max={desk.shared.size} value={@reviewed}></progress>
      </label>
    </header>
    <ul>
      for at, campaign in desk.campaigns {
        <li>
          <button
            class="plain entry"
            aria-current={if cursor.campaign?.name == campaign.name { "true" }}
            on.click={cursor.open_campaign(at)}
          >
            <span class="name">{campaign.name}</span>
            <WaitingBadge campaign={campaign}/>
            <small>
              "{campaign.letter_count} letters"
              if campaign.sentences.first_where(is_long) is some(opening) { " · {opening.text}" }
            </small>
          </button>
        </li>
      }
    </ul>
  </aside>
}

view WaitingBadge(campaign: Campaign) {
  live left = campaign.sentences.count(it => not desk.decided.is_reviewed(it.passage))

  if @left == 0 {
    <span class="badge success">"Reviewed"</span>
  } else {
    <span class="badge warning">"{@left} left"</span>
  }
}
