// The small labels that several screens share.
import ../../share/ages { band_of }
import ../../src/aged_item { AgedItem }
import ../../src/ageing { Standing }
import ../../src/sheet { Status }
import ./wording

table status_look(status: Status) -> (Str, Literal) {
  :draft     => ("In preparation", "plain-tone")
  :returned  => ("Returned", "danger")
  :handed_in => ("Handed in", "primary")
  :accepted  => ("Accepted", "success")
}

pub view StatusBadge(status: Status) {
  (label, tone) = status_look(status)

  <span class="badge {tone}">{label}</span>
}

// A number of days, with a dot in its band's color.
pub view Age(days: Int) {
  <span class="age band-{Int(band_of(days))}">{wording.days(days)}</span>
}

pub view AgeBadge(item: AgedItem) {
  <Age days={item.age}/>
  if not item.forerunners.is_empty() { <small class="under">" combined"</small> }
}

pub view LookAlikeBadge(count: Int) {
  if count > 0 {
    <span class="badge warning">{count.with_noun("look-alike", "look-alikes")}</span>
  }
}

pub view StandingBadge(standing: Standing) {
  match standing {
    :carried => {}
    :marked_cleared => <span class="badge success">"Marked cleared"</span>
    :new => <span class="badge">"New"</span>
  }
}
