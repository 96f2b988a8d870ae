I sailed in May of 1961, as second cook on a banana boat.

I was sick for nine days, and missed even the geese of [[farm]].

{{It was in Havana that I met your grandmother, whose letters are in [[elena]].}}
