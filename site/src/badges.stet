// The small labels that several screens share.
import ../../src/sheet { Status }

table status_look(status: Status) -> (Str, Literal) {
  :draft     => ("In preparation", "plain-tone")
  :returned  => ("Returned", "danger")
  :handed_in => ("Handed in", "primary")
  :accepted  => ("Accepted", "success")
}

pub view StatusBadge(status: Status) {
  (label, tone) = status_look(status)

  <span class="badge {tone}">{label}</span>
}
