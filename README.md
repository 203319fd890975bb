# Cheapest Route for Gifts

A TCP relay that passes each donation to the connected payment worker with the lowest fee.
