# The printer's API
This is what the program expects of the service at `PRINTER_URL`. Every call has `PRINTER_TOKEN` as
its bearer token. A refusal is a 4xx, and may explain itself as `{"error": "…"}`.

| Call | What it does |
|-|-|
| `GET /projects/{memoir}/orders` | Returns `{"orders": […]}`, oldest first. A project that's new has none. |

An order looks like this, and `tracking` comes once it has shipped:

    {"id": "P7", "reference": "ann", "status": "shipped", "tracking": "1Z999",
     "job": {"file": "<SHA-256 in hex>", "copies": 2, "name": "Ann Hale", "address": ["12 Elm Street"]}}

Its status goes from `draft` through `queued`, `printing` and `shipped` to `delivered`. A draft or a
queued order can become `canceled`, which is final. On the way it may be `canceling`, and from there
it can still go to `printing`.

The list has to be complete and up to date: it shows every change that the printer has acknowledged,
and no order ever drops out of it.
