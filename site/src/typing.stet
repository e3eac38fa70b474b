// What happens to an entry that's still being typed when its field goes.
