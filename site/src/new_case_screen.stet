// The form with which an analyst takes in a broken shaft.
import router
import text_search
import widgets/combobox
import ../../share/evidence { Evidence }
import ../../src/cases { Client }
import ./evidence_views { KindChoice }
import ./layout { Field, LongField, Shell }

view NewCaseScreen() at "/cases/new" in Shell {
  live clients = await Server.cases.clients()

  <title>"Open a case"</title>
  <main class="flow narrow">
    <h1>"Open a case"</h1>
    // allow(unchecked-edit): It only adds a case. The query supplies the choice of clients.
    <form
      class="card"
      on.submit={
        id = await Server.cases.open(form)
        router.push("/cases/{id}")
      }
    >
      <Field label="Title" name="title" placeholder="Cooling water pump P-204" required autofocus/>
      <ClientField clients={@clients}/>
      <Field label="Length of the shaft (mm)" name="length" inputmode="decimal" required/>
      <LongField label="What happened" name="background" rows="3"/>
      <fieldset class="picker">
        <legend>"Evidence that was lost before it arrived"</legend>
        for kind in Evidence.all {
          <KindChoice kind={kind}><input type="checkbox" name="lost" value={kind}/></KindChoice>
        }
      </fieldset>
      <footer>
        <button type="button" on.click={router.push("/")}>"Cancel"</button>
        <button class="primary">"Open the case"</button>
      </footer>
    </form>
  </main>
}

view ClientField(clients: [Client]) {
  var search = ""
  live options = clients
    .map(client => combobox.Option { value: client.id, label: "{client.name} ({client.email})" })
    .filter(option => text_search.contains(option.label, @search))

  <div>
    <label>
      "Client"
      <combobox.SearchableSelect
        name="client_id"
        options={@options}
        no_options="No client matches that."
        on.search={@search = value}
        required
      />
    </label>
    <small class="muted">
      "Only they can give up a test, so this can't be changed later. If they aren't listed, "
      <a href="/people">"invite them"</a>
      "."
    </small>
  </div>
}
