// The first screen, which says what each owner needs.
import icons { Icon }
import widgets/tabs
import ../../src/account
import ../../src/overview { ListedOwner }
import ../../src/production
import ./badges { tone }
import ./layout { Shell }
import ./owner_forms { NewOwnerDialog }
import ./owners_table { OwnersTable }

table Group  | label: Str          | tone: Literal {
  everyone   | "All owners"        | "plain"
  settlement | "Need a settlement" | "danger"
  signature  | "Need a signature"  | "warning"
  finished   | "Finished"          | "success"
  reopened   | "Reopened"          | "plain"
}

fn Group.has(self, owner: ListedOwner) -> Bool {
  match self {
    :everyone => true
    :settlement => owner.status is :needs_settlement
    :signature => owner.status is :needs_signature
    :finished => owner.status is :finished
    :reopened => owner.is_reopened
  }
}

view OwnersScreen(edit show: Group = :everyone) at "/" in Shell {
  live owners = await Server.overview.list()
  live settings = await Server.production.settings()
  live finished = @owners.count(owner => owner.status is :finished)
  var is_adding = false

  <title>"Owners"</title>
  <header>
    <hgroup>
      <h1>{@settings.title}</h1>
      <p>"{@finished} of {@owners.size.with_noun("owner", "owners")} signed off"</p>
    </hgroup>
    <a class="button ghost wide-only" href="/owners.csv" download>
      <Icon name={icons.download}/>"Spreadsheet"
    </a>
    <button class="primary" on.click={@is_adding = true}>
      <Icon name={icons.plus}/>"Add an owner"
    </button>
  </header>
  if @owners.is_empty() {
    <GettingStarted/>
  } else {
    <Reel owners={@owners}/>
    <tabs.Tabs
      id="groups"
      class="tiles"
      aria-label="Which owners"
      items={Group.all}
      selected={@show}
      on.select={@show = value}
    >
      view label(group) {
        <strong class="tone-{group.tone}">"{@owners.count(owner => group.has(owner))} "</strong>
        {group.label}
      }
    </tabs.Tabs>
    <tabs.Panel id="groups" class="stack">
      <OwnersTable owners={@owners.filter(owner => @show.has(owner))}/>
    </tabs.Panel>
  }
  if @is_adding { <NewOwnerDialog on.close={@is_adding = false}/> }
}

// A strip of film with a frame for each owner, which turns green from the start as they finish.
view Reel(owners: [ListedOwner]) {
  <div class="reel" aria-hidden="true">
    for owner in owners.reversed() {
      <span class="tone-{tone(owner.status)}" data-tip={owner.details.name}></span>
    }
  </div>
}

view GettingStarted() {
  live me = Server.account.me()

  <div class="empty">
    <Icon name={icons.house}/>
    <h2>"No owners yet"</h2>
    <p>"Add each property's owner when filming there ends, and follow them to a final release."</p>
    if @me?.is_accountant == true {
      <p>
        "First, "
        <a href="/production">"set the title, currency and time zone"</a>
        ", and "
        <a href="/people">"invite your location managers"</a> "."
      </p>
    }
  </div>
}
