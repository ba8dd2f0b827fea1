// The small marks that several screens share.
import ../../src/status { Status }

pub table tone(status: Status) -> Literal {
  :needs_settlement => "danger"
  :needs_signature  => "warning"
  :finished         => "success"
}
