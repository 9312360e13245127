// How many belongings an heir can give in one offer, and how many they can ask for.
pub const max_per_side = 10
