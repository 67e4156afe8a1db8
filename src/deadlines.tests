// How much time the lenders are given to count.
import server/scenarios { wait }
import ./city { new_city, server_time }
import ./main { play }
import ./stages

with scenarios

test "a week's deadline can't be cut to under a second, so as to close over a lender" {
  play(() => {
    town = new_city()
    town.lend_as_usual()
    town.cora.send(Server.stages.open_count(town.seen(), server_time() + 168h))
    cutting = Server.stages.open_count(town.seen(), server_time() + 900ms)
    expect town.cora.send(cutting) fails e and e.kind is :invalid
    wait(1s)
    expect town.cora.send(town.closing()) fails e and e.message.contains("have until the deadline")
  })
}
