# The printer's API
This is what the program expects of the service at `PRINTER_URL`. Every call has `PRINTER_TOKEN` as
its bearer token. A refusal is a 4xx, and may explain itself as `{"error": "…"}`.

| Call | What it does |
|-|-|
| `GET /projects/{memoir}/orders` | Returns `{"orders": […]}`, oldest first. A project that's new has none. With `?reference={household}`, it returns just that household's. |
| `PUT /files/{sha256}` | Takes a book as HTML, and starts to check it. It refuses a body whose SHA-256 isn't the one in the path. |
| `GET /files/{sha256}` | Returns `{"status": …}`, which is `checking`, `accepted` or `rejected`, the last with any `reason`. A null reason, whatever the status, means that none was given. It's a 404 if there's no such file. |
| `POST /projects/{memoir}/orders` | Takes `{"reference": …, "job": …}` for an accepted file, and makes a draft. A draft is never printed or charged for. |
| `POST /orders/{id}/confirm` | Queues a draft. Repeating it does nothing more, and it's a 409 if the order is canceled. |
| `POST /orders/{id}/cancel` | Starts to cancel an order. Repeating it does nothing more, and it's a 409 if the order has reached the press. |

An order looks like this, and `tracking` comes once it has shipped:

    {"id": "P7", "reference": "ann", "status": "shipped", "tracking": "1Z999",
     "job": {"file": "<SHA-256 in hex>", "copies": 2, "name": "Ann Hale", "address": ["12 Elm Street"]}}

Its status goes from `draft` through `queued`, `printing` and `shipped` to `delivered`. A draft or a
queued order can become `canceled`, which is final. On the way it may be `canceling`, and from there
it can still go to `printing`.

The list has to be complete and up to date: it shows every change that the printer has acknowledged,
it gives each job exactly as it was sent, and no order ever drops out of it.
