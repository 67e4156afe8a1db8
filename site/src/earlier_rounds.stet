// The rounds that a later one has replaced.
import ../../src/handovers
import ../../src/statements
import ./records_table { RecordsTable }
import ./settlement_tab { RoundFigures }

pub view EarlierRounds(campaign_id: Str, latest: Int) {
  var round = latest - 1
  live statement = Server.statements.of_round(campaign_id, @round)
  live records = Server.handovers.of_round(campaign_id, @round)

  <label class="round-choice">
    "Round"
    <select value={edit @round}>
      for earlier in reverse 1..latest { <option value="{earlier}">"Round {earlier}"</option> }
    </select>
  </label>
  if @records is some(listed) {
    <section class="settled records">
      <h2>"Handovers in round {@round}"</h2>
      <RecordsTable records={listed} label="Handovers in round {@round}" has_ended={true}/>
    </section>
  }
  if @statement is some(shown) { <RoundFigures statement={shown}/> }
}
