# There and Back Today

A web page, written in Stet, that turns ferry and bus records into the share of days when a villager could make an appointment and get home. SPEC.md has the brief.
