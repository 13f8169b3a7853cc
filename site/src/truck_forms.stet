// The forms that plan a truck and change its plan.
import editing { Draft }
import router
import widgets/dialog { Dialog }
import ../../src/trucks { Plan, ShownTruck }
import ./days
import ./forms { DialogButtons, Field, YardSuggestions }

pub view NewTruckDialog(on.close) {
  var draft = Draft<Plan>.blank().preset((edit plan) => plan.day.set(days.today))

  <Dialog aria-label="New truck" on.close={on.close()}>
    <form
      edits={edit @draft}
      key="new"
      on.submit={
        id = await Server.trucks.add(form)
        router.push("/trucks/{id}")
      }
    >
      <h2>"New truck"</h2>
      <PlanFields plan={edit @draft}/>
      <DialogButtons accept="Start loading" on.cancel={on.close()}/>
    </form>
  </Dialog>
}

pub view ReplanDialog(truck: ShownTruck, on.close) {
  var draft = Draft.of(truck.plan)

  <Dialog aria-label="Change the plan" on.close={on.close()}>
    <form
      edits={edit @draft}
      key={truck.id}
      on.submit={
        await Server.trucks.replan(truck.id, form)
        on.close()
      }
    >
      <h2>"Change the plan"</h2>
      <PlanFields plan={edit @draft}/>
      <DialogButtons accept="Save" on.cancel={on.close()}/>
    </form>
  </Dialog>
}

view PlanFields(edit plan: Draft<Plan>) {
  <Field label="Truck" value={edit @plan.name} placeholder="White flatbed" required autofocus/>
  <Field label="Going to" value={edit @plan.destination} list="yards" required autocomplete="off"/>
  <YardSuggestions/>
  <div class="pair">
    <Field label="Leaving on" type="date" value={edit @plan.day} required/>
    <Field label="Hives it can take" inputmode="numeric" value={edit @plan.room} required/>
  </div>
}
