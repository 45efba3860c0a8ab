# Collector Edition Undo Queue

A TCP server that sends the steps of an order to different services and, after a failure or a
cancellation, sends them undo messages in reverse order.
