# waitroom
Parks items that refer to things not yet seen, schedules requests for those things, and releases
whole chains when they turn up.
