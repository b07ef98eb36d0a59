// Pieces that several forms share.
import time { TimeOfDay }
import ../rules/clock { Minute }
import ../rules/party { Need }
import ./tags { NeedIcon }

pub fn minute_of(clock: TimeOfDay) -> Minute { Int(clock.hour) * 60 + clock.minute }

pub fn time_of(minute: Minute) -> TimeOfDay {
  TimeOfDay.of(minute / 60, minute % 60, 0) else panic("every Minute is a time of day")
}

pub view NeedChoices(legend: Str, needs: List<Need>, on.change: List<Need>) {
  <fieldset>
    <legend>{legend}</legend>
    <div class="row" style.column-gap="1.1rem">
      for need in Need.all {
        <label>
          <input
            type="checkbox"
            checked={needs.has(need)}
            on.change={on.change(Need.all.filter(it => if it == need {
              checked
            } else {
              needs.has(it)
            }))}
          />
          <span><NeedIcon need={need}/>" {need.label}"</span>
        </label>
      }
    </div>
  </fieldset>
}
