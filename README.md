# mvregister
A replicated register for any value type, which keeps every value that no later write has seen.
