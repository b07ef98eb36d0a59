// The small labels that describe a party, wherever it's shown.
import icons { Icon }
import ../rules/clock { span, time }
import ../rules/history { History }
import ../rules/party { Need, Party }
import ../rules/wording

pub view NeedIcon(need: Need) {
  match need {
    :step_free => <Icon name={icons.accessibility}/>
    :hearing_loop => <Icon name={icons.ear}/>
    :quiet => <Icon name={icons.volume_off}/>
  }
}

pub view PartyTags(
  party: Party,
  is_hurried: Bool = false,
  cannot_wait: Bool = false,
  had_no_visit_last: Bool = false,
) {
  details = party.details

  <div class="tags">
    <span class="tag">{wording.people(details.size)}</span>
    <span class="tag">"{span(details.journey)} journey"</span>
    for need in Need.all {
      if details.needs.has(need) {
        <span class="tag teal"><NeedIcon need={need}/>{need.label}</span>
      }
    }
    if details.last_bus is some(bus) {
      <span class="tag" class.red={is_hurried}><Icon name={icons.bus}/>"Last bus {time(bus)}"</span>
    }
    if cannot_wait { <span class="tag red cannot-wait">"Can't wait"</span> }
    if had_no_visit_last { <span class="tag amber">"No visit last time"</span> }
    <HistoryTags history={party.history}/>
  </div>
}

pub view HistoryTags(history: History) {
  if history.was_shortened_last {
    <span class="tag violet"><Icon name={icons.shield_check}/>"Shortened last time"</span>
  }
  if history.owed > 0 { <span class="tag violet">"Owed {span(history.owed)}"</span> }
}
