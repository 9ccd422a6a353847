# runs

Counts the ways that libraries' partial holdings can be joined into a complete journal run, and
shows which planned withdrawals would remove the last ones. SPEC.md is the brief.
