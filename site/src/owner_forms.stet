// The forms for an owner's details.
import editing { Draft }
import router
import ../../src/owners
import ../../src/state { Details }
import ./forms { DayField, Field, FormButtons, FormDialog }

pub view NewOwnerDialog(on.close) {
  var draft = Draft<Details>.blank()

  <FormDialog title="New owner" on.close={on.close()}>
    <form
      edits={edit @draft}
      key="new"
      on.submit={
        id = await Server.owners.add(form)
        router.push("/owners/{id}")
      }
    >
      <DetailsFields details={edit @draft}/>
      <DayField label="Last day of filming"/>
      <FormButtons label="Add owner" on.cancel={on.close()}/>
    </form>
  </FormDialog>
}

pub view EditOwnerDialog(id: Text, details: Details, is_locked: Bool, on.close) {
  var draft = Draft.of(details)

  // A complaint may come while the form is open. What was typed in a field that it locks would
  // then keep the contact from being saved.
  task follow_lock {
    restart on is_locked, details

    if is_locked {
      @draft.name.set(details.name)
      @draft.property.set(details.property)
      @draft.address.set(details.address)
    }
  }

  <FormDialog title="Owner's details" on.close={on.close()}>
    <form
      edits={edit @draft}
      key={id}
      on.submit={
        await Server.owners.update(id, form)
        on.close()
      }
    >
      <p class="muted">"If the property has changed hands, add its new owner instead."</p>
      if is_locked {
        <p class="alert" role="status">
          "The name, property and address are locked, since this owner has had a complaint, a deposit or a release. Ask an accountant to change them."
        </p>
      }
      <DetailsFields details={edit @draft} is_locked={is_locked}/>
      <FormButtons label="Save details" on.cancel={on.close()}/>
    </form>
  </FormDialog>
}

view DetailsFields(edit details: Draft<Details>, is_locked: Bool = false) {
  <Field label="Owner's name" value={edit @details.name} disabled={is_locked} required autofocus/>
  <Field label="Property" value={edit @details.property} disabled={is_locked} required/>
  <Field label="Address" value={edit @details.address} disabled={is_locked}/>
  <Field label="Phone or email" value={edit @details.contact}/>
}
