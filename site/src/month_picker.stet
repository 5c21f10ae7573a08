import icons { Icon }
import time { YearMonth }
import ./wording

// Steps through `months`, which are in order, or jumps to one of them.
pub view MonthPicker(month: YearMonth, months: [YearMonth], on.pick: YearMonth) {
  live earlier = months.last_where(it => it < month)
  live later = months.first_where(it => it > month)

  <div class="row month-picker">
    <button
      class="icon"
      aria-label="Earlier month"
      disabled={@earlier is none}
      on.click={on.pick(@earlier else return)}
    >
      <Icon name={icons.chevron_left}/>
    </button>
    <select aria-label="Month" value={month} on.change={on.pick(value)}>
      for choice in months.reversed() key choice {
        <option value={choice}>{wording.month(choice)}</option>
      }
    </select>
    <button
      class="icon"
      aria-label="Later month"
      disabled={@later is none}
      on.click={on.pick(@later else return)}
    >
      <Icon name={icons.chevron_right}/>
    </button>
  </div>
}
