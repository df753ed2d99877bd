# Dialogue for Every Listener

An HTTP service that releases a game's Arabic dialogue only when each line has wording for every
speaker and listener combination that can reach it.
