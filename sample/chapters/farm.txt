We kept forty geese and one bad-tempered mule, on land that my grandfather had cleared by
hand.{{ How we came to lose it is told in [[quarrel]].}}

From the hayloft I could see the river, and I knew that it went somewhere. In [[sea]] I find out
where.
