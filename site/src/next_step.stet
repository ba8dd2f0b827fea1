// The panel at the top of an owner's file, which says what they need.
import icons { Icon }
import ../../src/owner_file { OwnerFile }
import ./badges { tone }
import ./sign_off_form { SignOffDialog }
import ./wording { still_owed }

pub view NextStep(file: OwnerFile) {
  var is_signing = false

  <div class="next-step tone-{tone(file.status)}">
    <div role="status">
      <h2>{file.status.label}</h2>
      <p>{advice(file)}</p>
    </div>
    if file.status is :needs_signature {
      <a class="button" href="/owners/{file.id}/form"><Icon name={icons.printer}/>"Print a form"</a>
    }
    if file.status is :needs_signature and file.may_decide {
      <button class="primary" on.click={@is_signing = true}>
        <Icon name={icons.signature}/>"Record a release"
      </button>
    }
  </div>
  if @is_signing {
    <SignOffDialog file={file} on.close={@is_signing = false}/>
  }
}

fn advice(file: OwnerFile) -> Text {
  match file.status {
    :needs_settlement => {
      open = file.lines.count(line => line.is_open)
      "{open.with_noun("complaint has", "complaints have")} to be settled before the owner can be signed off."
    }
    :needs_signature if file.is_reopened =>
      "Their release has been overtaken. Ask the owner to sign a new one."
    :needs_signature => "No complaint is open. Ask the owner to sign a release."
    :finished if still_owed(file) is some(owed) => "Their release is in force. {owed}"
    :finished => "Nothing more is needed, unless the crew returns or the owner complains."
  }
}
