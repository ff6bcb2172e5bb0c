// Which log is on the carriage. A number means the same log to everyone, so friends can compare.
import browser
import icons { Icon }
import ./complaints
import ./mill
import ./rules/yard { LogNumber, last_number }
import ./survey

fn open(number: Int?) {
  if number is some(whole) and LogNumber.of(whole) is some(log) {
    if log != mill.number { mill.open(log) }
  } else {
    complaints.show("Logs are numbered from 1 to {last_number}.")
  }
}

// Enters what's in the field now, for a press that can't wait for its change (see presses.stet).
pub fn enter_typed_number() {
  field = document.query_selector("input#log-number:focus") else return
  if field.value == "{mill.number}" { return }
  open(field.value.trim().to_int())
  field.blur()
}

pub view LogPicker() {
  <nav class="log-picker" aria-label="Logs">
    <button
      class="ghost icon"
      aria-label="Previous log"
      disabled={mill.number == 1}
      on.click={open(mill.number - 1)}
    >
      <Icon name={icons.chevron_left}/>
    </button>
    <span id="species">"{survey.species.label}, no."</span>
    <input
      id="log-number"
      aria-label="Log number"
      inputmode="numeric"
      value="{mill.number}"
      on.change={open(value.trim().to_int())}
    />
    <button
      class="ghost icon"
      aria-label="Next log"
      disabled={mill.number == last_number}
      on.click={open(mill.number + 1)}
    >
      <Icon name={icons.chevron_right}/>
    </button>
  </nav>
}
