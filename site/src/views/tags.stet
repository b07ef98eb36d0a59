// The small labels that describe a party, wherever it's shown.
import icons { Icon }
import ../rules/party { Need }

pub view NeedIcon(need: Need) {
  match need {
    :step_free => <Icon name={icons.accessibility}/>
    :hearing_loop => <Icon name={icons.ear}/>
    :quiet => <Icon name={icons.volume_off}/>
  }
}
