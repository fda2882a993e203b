// Combines the books of a group of companies into the figures of one business.
