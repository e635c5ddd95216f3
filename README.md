# Shared broker for tenants
A message broker that gives each customer a private topic space, with agreed exports between them, and allowances that are charged by the copy. SPEC.md is the brief, and NOTES.md has the rules.
