// The forms for an owner's details.
import editing { Draft }
import router
import ../../src/owners
import ../../src/state { Details }
import ./forms { DayField, Field, FormButtons, FormDialog }

pub view NewOwnerDialog(on.close) {
  var draft = Draft<Details>.blank()

  <FormDialog title="New owner" on.close={on.close()}>
    <form
      edits={edit @draft}
      key="new"
      on.submit={
        id = await Server.owners.add(form)
        router.push("/owners/{id}")
      }
    >
      <DetailsFields details={edit @draft}/>
      <DayField label="Last day of filming"/>
      <FormButtons label="Add owner" on.cancel={on.close()}/>
    </form>
  </FormDialog>
}

pub view EditOwnerDialog(id: Text, details: Details, on.close) {
  var draft = Draft.of(details)

  <FormDialog title="Owner's details" on.close={on.close()}>
    <form
      edits={edit @draft}
      key={id}
      on.submit={
        await Server.owners.update(id, form)
        on.close()
      }
    >
      <p class="muted">"If the property has changed hands, add its new owner instead."</p>
      <DetailsFields details={edit @draft}/>
      <FormButtons label="Save details" on.cancel={on.close()}/>
    </form>
  </FormDialog>
}

view DetailsFields(edit details: Draft<Details>) {
  <Field label="Owner's name" value={edit @details.name} required autofocus/>
  <Field label="Property" value={edit @details.property} required/>
  <Field label="Address" value={edit @details.address}/>
  <Field label="Phone or email" value={edit @details.contact}/>
}
