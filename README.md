# A Town of Reputations

An HTTP service for a policy tournament. Each player writes the rules for earning and losing a good
name in a town, and sees whether helpful residents or freeloaders thrive.
