{
  "id": "long-way-home",
  "title": "The Long Way Home",
  "author": "Ruth Hale",
  "branches": ["hale", "ortiz"],
  "chapters": [
    {"id": "farm", "title": "The Farm", "readers": "everyone"},
    {"id": "quarrel", "title": "What Walter Did", "readers": {"branches": ["hale"]}},
    {"id": "sea", "title": "Going to Sea", "readers": "everyone"},
    {"id": "elena", "title": "Elena’s Letters", "readers": {"branches": ["ortiz"]}}
  ],
  "households": [
    {
      "id": "ann",
      "name": "Ann and Tom Hale",
      "branches": ["hale"],
      "copies": 2,
      "address": ["12 Elm Street", "Dayton, OH 45402"]
    },
    {
      "id": "luis",
      "name": "Luis Ortiz",
      "branches": ["ortiz"],
      "copies": 1,
      "address": ["9 Bay Road", "Tampa, FL 33602"]
    }
  ]
}
