// The first screen: the hives to keep off the truck, yard by yard, each with its chain.
import icons { Icon }
import ../../src/holds { HeldHive }
import ./chain { Chain }
import ./layout { Shell }
import ./parts { HiveLink, PrintButton }

view HoldsScreen() at "/" in Shell {
  live held = await Server.holds.list()
  live yards = Set.of(@held.map(it => it.yard)).into_list().sorted()

  <title>"Keep off the truck"</title>
  <header>
    <hgroup>
      <h1>"Keep off the truck"</h1>
      <p>"These hives stay behind until the beekeeper clears them."</p>
    </hgroup>
    <PrintButton/>
  </header>
  if @held.is_empty() {
    <div class="empty"><Icon name={icons.circle_check}/><p>"No hive is held."</p></div>
  }
  for yard in @yards {
    in_yard = @held.filter(it => it.yard == yard)
    <section>
      <h2>"{yard} " <small class="muted">"{in_yard.size} held"</small></h2>
      <ul class="cards">
        for hive in in_yard key hive.hive.id { <HeldCard held={hive}/> }
      </ul>
    </section>
  }
}

view HeldCard(held: HeldHive) {
  <li class="card stack held-card">
    <div class="row">
      <h3><HiveLink hive={held.hive}/></h3>
      if held.chain.moves.is_empty() {
        <span class="badge danger end">"Suspect"</span>
      } else {
        <span class="badge end">"{held.chain.moves.size.with_noun("move", "moves")} away"</span>
      }
    </div>
    <Chain chain={held.chain}/>
    if held.other_chains > 0 {
      <p class="muted">
        "Also held by {held.other_chains.with_noun("other chain", "other chains")}"
      </p>
    }
  </li>
}
