// The forms for what anyone on the crew may record: a visit, a complaint or a note.
import icons { Icon }
import ../../src/entries
import ../../src/history { Purpose }
import ./forms { DayField, FormButtons, FormDialog, LongField }

type Report = visit | complaint | note

pub view ReportButtons(id: Text) {
  var open: Report? = none

  <button on.click={@open = :visit}><Icon name={icons.clapperboard}/>"Log a visit"</button>
  <button on.click={@open = :complaint}>
    <Icon name={icons.triangle_alert}/>"Log a complaint"
  </button>
  <button on.click={@open = :note}><Icon name={icons.sticky_note}/>"Add a note"</button>
  match @open {
    some(:visit) => <VisitDialog id={id} on.close={@open = none}/>
    some(:complaint) => <ComplaintDialog id={id} on.close={@open = none}/>
    some(:note) => <NoteDialog id={id} on.close={@open = none}/>
    none => {}
  }
}

view VisitDialog(id: Text, on.close) {
  <FormDialog title="The crew was back" on.close={on.close()}>
    <form
      on.submit={
        await Server.entries.add_visit(id, form)
        on.close()
      }
    >
      <p class="muted">
        "This overtakes any release that's on file, whatever the day of the visit."
      </p>
      <label>
        "What for"
        <select name="purpose">
          for purpose in Purpose.all { <option value={purpose.name}>{purpose.label}</option> }
        </select>
      </label>
      <DayField label="Day of the visit"/>
      <LongField label="Remarks (optional)" name="remark"/>
      <FormButtons label="Save visit" on.cancel={on.close()}/>
    </form>
  </FormDialog>
}

view ComplaintDialog(id: Text, on.close) {
  <FormDialog title="The owner has complained" on.close={on.close()}>
    <form
      on.submit={
        await Server.entries.add_complaint(id, form)
        on.close()
      }
    >
      <p class="muted">"Log each problem by itself, so that each can be settled."</p>
      <LongField
        label="What's wrong"
        name="text"
        placeholder="Scratched floor in the hall"
        required
        autofocus
      />
      <DayField label="Day of the complaint"/>
      <FormButtons label="Save complaint" on.cancel={on.close()}/>
    </form>
  </FormDialog>
}

view NoteDialog(id: Text, on.close) {
  <FormDialog title="A note for the file" on.close={on.close()}>
    <form
      on.submit={
        await Server.entries.add_note(id, form)
        on.close()
      }
    >
      <p class="muted">"Everyone here can read it. It doesn't reopen the owner."</p>
      <LongField
        label="Your note"
        name="text"
        placeholder="Left the form with the tenant"
        required
        autofocus
      />
      <FormButtons label="Save note" on.cancel={on.close()}/>
    </form>
  </FormDialog>
}
