// The small marks that several screens share.
import icons { Icon }
import ../../src/marks { Mark }
import ../../src/state { Details }
import ../../src/status { Status }

pub table tone(status: Status) -> Literal {
  :needs_settlement => "danger"
  :needs_signature  => "warning"
  :finished         => "success"
}

pub view MarkIcon(mark: Mark) {
  <span
    class="mark"
    data-tip={mark.label}
    class.tone-danger={mark is :open_complaint}
    class.tone-warning={mark is :overtaken_release}
    class.tone-success={mark is :release}
  >
    match mark {
      :visit => <Icon name={icons.clapperboard}/>
      :open_complaint => <Icon name={icons.triangle_alert}/>
      :settled_complaint => <Icon name={icons.banknote}/>
      :release => <Icon name={icons.file_check}/>
      :overtaken_release => <Icon name={icons.file_x}/>
    }
  </span>
}

// A table's first cell, which makes its whole row a link to the owner's file.
pub view OwnerLink(id: Str, details: Details) {
  <a class="row-link owner-link" href="/owners/{id}">
    <strong>{details.name}</strong>" "<small class="muted">{details.property}</small>
  </a>
}
