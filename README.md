# Weather Report Deduplicator

A UDP collector for the reports of automatic weather stations. SPEC.md says what it's for.
