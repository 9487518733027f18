# Cleared for Which Truck

An HTTP service for a truck driving school. It works out which trucks and routes each student may
use from the equipment and conditions in which they passed their assessments.
