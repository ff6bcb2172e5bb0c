// Which log is on the carriage. A number means the same log to everyone, so friends can compare.
import icons { Icon }
import ./edits
import ./mill
import ./rules/yard { LogNumber, last_number }

fn open(number: Int?) {
  if number is some(whole) and LogNumber.of(whole) is some(log) {
    mill.open(log)
  } else {
    edits.complain("Logs are numbered from 1 to {last_number}.")
  }
}

pub view LogPicker() {
  <nav class="log-picker" aria-label="Logs">
    <button
      class="ghost icon"
      aria-label="Previous log"
      disabled={mill.number == 1}
      on.click={open(mill.number - 1)}
    >
      <Icon name={icons.chevron_left}/>
    </button>
    <span id="species">"{mill.species.label}, no."</span>
    <input
      aria-label="Log number"
      inputmode="numeric"
      value="{mill.number}"
      on.change={open(value.trim().to_int())}
    />
    <button
      class="ghost icon"
      aria-label="Next log"
      disabled={mill.number == last_number}
      on.click={open(mill.number + 1)}
    >
      <Icon name={icons.chevron_right}/>
    </button>
  </nav>
}
