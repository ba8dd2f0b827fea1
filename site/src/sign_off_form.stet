// Where an accountant records a signed release.
import locale
import widgets/toasts
import ../../src/decisions
import ../../src/owner_file { OwnerFile }
import ./deciding { deciding_on }
import ./forms { Field, FormButtons, FormDialog }
import ./wording { still_owed }

pub view SignOffDialog(file: OwnerFile, on.close) {
  // The dialog lists all that the release has to cover, so only later changes can go unseen.
  live decision = deciding_on(file.review)

  <FormDialog title="Record a signed release" on.close={on.close()}>
    <form
      on.submit={
        await Server.decisions.sign_off(@decision.seen(), form) catch e {
          fail @decision.refused(e)
        }
        toasts.show("{file.details.name} is signed off.", kind: :success)
        on.close()
      }
    >
      <p class="muted">"This release covers:"</p>
      <Covered file={file}/>
      if file.status is :needs_settlement {
        <p class="alert danger" role="alert">
          "A complaint is now open. It has to be settled first."
        </p>
      }
      if still_owed(file) is some(owed) { <p class="alert" role="status">{owed}</p> }
      <Field label="Signed by" name="signed_by" value={file.details.name} required/>
      // Today's date as a default would let an old paper pass for a new one.
      <Field
        label="Signed on"
        hint="Copy the date from the paper."
        name="day"
        type="date"
        required
        autofocus
      />
      <Field
        label="Remarks (optional)"
        hint="Only accountants see these."
        name="remark"
        placeholder="Where the original is filed"
      />
      <FormButtons label="Sign off" on.cancel={on.close()}/>
    </form>
  </FormDialog>
}

// The visits and complaints that a release would cover.
pub view Covered(file: OwnerFile) {
  <ul class="covered">
    for line in file.lines if line.voided is none {
      match line.event {
        :visit(visit) => <li>"{visit.purpose.label} on {locale.date(line.day)}"</li>
        :complaint(text) => <li class.danger={line.is_open}>
          "Complaint of {locale.date(line.day)}: {text}"
        </li>
        else => {}
      }
    }
  </ul>
}
