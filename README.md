# quizbank

Reads loosely typed question banks, and writes shuffled test versions with their answer keys.
