No plan was found that keeps the day within the limit without attendance caps.
