# Notes

## Open questions
SPEC.md is a brief, so these are decided here. The owner may want them otherwise.
- **How many references are too few?** A round needs three that agree, and they must include more
  than half of the trusted references, counting any that the instrument couldn't see.
- **What if most references sink together?** Heights alone can't tell that from the others rising.
  It hides the same amount of settlement, so the references still need an occasional check against
  a benchmark far from the site.
- **What about movement while a marker is missing?** The new marker starts from the old one's last
  settlement, so whatever the building did between those two readings is not counted.

## Rules that must always hold
1. A bumped instrument never appears as every building moving.
2. A reference that has moved never shifts the buildings' figures while most of the others hold.
3. When too few references agree, the round is marked unusable, and is never reported as safe.
4. A replaced marker carries forward the settlement of the old one.
5. The site is called safe only if every marker was just measured and no limit is exceeded.
6. A round that was acknowledged is never lost, changed or counted twice.
7. Only the instrument sends rounds, and only the engineer reads them or changes the site.
