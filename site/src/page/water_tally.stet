// Where the water is.
import ../rules/ledger { Tally }

pub view WaterTally(tally: Tally) {
  <dl class="panel tally">
    <Count name="In the basin" count={tally.basin}/>
    <Count name="Aboard" count={tally.aboard}/>
    <Count name="Ashore" count={tally.ashore}/>
    <Count name="All specks" count={tally.basin + tally.aboard + tally.ashore}/>
  </dl>
}

view Count(name: Str, count: Int) {
  <div><dt>{name}</dt><dd>{count.with_commas()}</dd></div>
}
