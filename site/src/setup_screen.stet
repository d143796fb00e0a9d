// Where a technician adds ovens and changes how they're set up.
import editing { Draft }
import widgets/toasts
import ../../share/oven { Setup }
import ../../src/ovens { ListedOven }
import ./layout { Field, Shell }

view SetupScreen() at "/setup" in Shell {
  live studio = await Server.ovens.studio()

  <title>"Setting up the ovens"</title>
  <hgroup>
    <h1>"Setting up the ovens"</h1>
    <p>
      "Start times go by the studio's clock, which is set to {@studio.zone_name else "the server's"} time."
    </p>
  </hgroup>
  for listed in @studio.ovens { <OvenEditor listed={listed}/> }
  <h2>"Add an oven"</h2>
  <NewOvenForm/>
}

view OvenEditor(listed: ListedOven) {
  var draft = Draft.of(listed.setup)

  <form
    class="card oven-form"
    aria-label={listed.setup.name}
    edits={edit @draft}
    key={listed.id}
    on.submit={
      await Server.ovens.change(listed.id, form)
      toasts.show("The oven's setup is saved.", kind: :success)
    }
  >
    <OvenFields setup={edit @draft}/>
    <label class="in-service">
      <input type="checkbox" role="switch" checked={edit @draft.is_in_service}/>"In service"
    </label>
    <button aria-label="Save {listed.setup.name}">"Save"</button>
  </form>
}

view NewOvenForm() {
  var draft = Draft<Setup>.blank()

  <form
    id="new-oven"
    class="card oven-form"
    edits={edit @draft}
    key={1}
    on.submit={
      _ = await Server.ovens.add(form)
      form.reset()
    }
  >
    <OvenFields setup={edit @draft}/>
    <button class="primary">"Add oven"</button>
  </form>
}

view OvenFields(edit setup: Draft<Setup>) {
  <Field label="Name" value={edit @setup.name} required/>
  <Field label="Shelf places" inputmode="numeric" value={edit @setup.limits.places} required/>
  <Field label="Thickest, in mm" inputmode="numeric" value={edit @setup.limits.thickness} required/>
  <Field label="Usually started at" type="time" value={edit @setup.usual_start} required/>
}
