# Office Vacancy Outlook

Simulates renewals, empty months and refitting costs across a building's suites, and suggests lease
lengths that keep too many from ending together.
