// The visits and complaints that a release would cover. The form to print and the sign-off's
// dialog both list them.
import locale
import ../../src/owner_file { OwnerFile }

pub view Covered(file: OwnerFile) {
  <ul class="covered">
    for line in file.lines if line.voided is none {
      match line.event {
        :visit(visit) => <li>"{visit.purpose.label} on {locale.date(line.day)}"</li>
        :complaint(text) => <li class.danger={line.is_open}>
          "Complaint of {locale.date(line.day)}: {text}"
        </li>
        else => {}
      }
    }
  </ul>
}
