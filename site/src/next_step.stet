// The panel at the top of an owner's file, which says what they need.
import ../../src/owner_file { OwnerFile }
import ./badges { tone }

pub view NextStep(file: OwnerFile) {
  <div class="next-step tone-{tone(file.status)}">
    <div role="status">
      <h2>{file.status.label}</h2>
      <p>{advice(file)}</p>
    </div>
  </div>
}

fn advice(file: OwnerFile) -> Text {
  match file.status {
    :needs_settlement => {
      open = file.lines.count(line => line.is_open)
      "{open.with_noun("complaint has", "complaints have")} to be settled before the owner can be signed off."
    }
    :needs_signature => "No complaint is open. Ask the owner to sign a release."
    :finished => "Nothing more is needed, unless the crew returns or the owner complains."
  }
}
