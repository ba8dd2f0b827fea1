// A release to print and take to the owner. It has no amounts, so anyone on the crew can carry it.
import icons { Icon }
import ../../src/owner_file { OwnerFile }
import ../../src/production
import ./layout { Shell }
import ./sign_off_form { Covered }

view ReleaseFormScreen(id: Text) at "/owners/{id}/form" in Shell {
  live file = await Server.owner_file.get(id)
  live settings = await Server.production.settings()
  live is_ready = @file.status is not :needs_settlement

  <title>"Release for {@file.details.name}"</title>
  <div class="row screen-only">
    <a href="/owners/{id}">"Back to {@file.details.name}"</a>
    if @is_ready {
      <button class="primary end" on.click={Window.print()}>
        <Icon name={icons.printer}/>"Print"
      </button>
    }
  </div>
  if @is_ready {
    <ReleaseForm file={@file} title={@settings.title}/>
  } else {
    <p class="alert danger">"A complaint is open, so there's no release to sign yet."</p>
  }
}

view ReleaseForm(file: OwnerFile, title: Str) {
  <article class="paper light">
    <h1>"Location release"</h1>
    <dl>
      <dt>"Production"</dt><dd>{title}</dd>
      <dt>"Owner"</dt><dd>{file.details.name}</dd>
      <dt>"Property"</dt><dd>{file.details.property}</dd>
      if not file.details.address.is_blank() { <dt>"Address"</dt><dd>{file.details.address}</dd> }
    </dl>
    <p>"This release covers the production's use of the property, including:"</p>
    <Covered file={file}/>
    <p>
      "I confirm that the property has been returned to me, that any complaint above has been settled, and that nothing more is owed to me."
    </p>
    <div class="signatures"><span>"Signature"</span><span>"Name"</span><span>"Date"</span></div>
  </article>
}
