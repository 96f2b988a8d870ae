// The printer of PRINTER.md, as it behaves on a good day.
import json
import server/scenarios { FakeResponse, PeerRequest, Peers }
import ./plan { Order }

pub shared type FakePrinter { pub orders: List<Order> = [] }

pub fn FakePrinter.add(edit self, order: Order) { @orders.push(order) }

fn refusal(status: Int, reason: Str) -> FakeResponse {
  FakeResponse { status, body: json.object().put("error", reason).finish() }
}

pub FakePrinter is Peers {
  fn respond(edit self, request: PeerRequest) -> FakeResponse {
    if request.header("authorization") != "Bearer placeholder-token" {
      return refusal(401, "unknown token")
    }

    match request.route {
      ["GET", "projects", "long-way", "orders"] => {
        FakeResponse { body: json.object().put("orders", @orders).finish() }
      }
      else => refusal(404, "not found")
    }
  }
}
